english,roman,syllabics,notes
start,mâcihtâ,ᒫᒋᐦᑖ,The Cree in this sample is a placeholder. No speaker has reviewed it.
repeat {count} times,{count}-wâw kîhtwâm,{count}ᐚᐤ ᑮᐦᑤᒼ,A slot may touch a word.
move {count} steps,{count} tahkoskê,{count} ᑕᐦᑯᐢᑫ,
say {message} {count} times,{count}-wâw {message} itwê,{count}ᐚᐤ {message} ᐃᑘ,The slots change places.
set {variable} to {value},{value} astâ {variable},{value} ᐊᐢᑖ {variable},
pick from {low} to {high},{low} ohci {high} isko otina,{low} ᐅᐦᒋ {high} ᐃᐢᑯ ᐅᑎᓇ,
jump,kwâskohti,,Not yet in syllabics.
stop,nakî,ᓇᑮ,
pause,nakî,ᓇᑮ,Shares its Cree with stop.
