english,Roman : macrons,roman,syllabics,roman:plain,english:other,notes: roman
start,mācihtā,mâcihtâ,ᒫᒋᐦᑖ,macihta,,placeholder Cree (not reviewed)
move {count} steps,,{count} tahkoskê,{count} ᑕᐦᑯᐢᑫ,{count} tahkoske,move {count} step,
say {message} {count} times,{count}-wāw {message} itwē,{count}-wâw {message} itwê,{count}ᐚᐤ {message} ᐃᑘ,{message} itwe {count}-waw,{count} times say {message},
pick from {low} to {high},{low} ohci {high} isko otina,{low} ohci {high} isko otina,{low} ᐅᐦᒋ {high} ᐃᐢᑯ ᐅᑎᓇ,{high} isko {low} ohci otina,,
