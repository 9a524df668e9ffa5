NJERI: {greeting|Sasa} {address|msee}! Hizi {noun|njumu} ni ngapi?
OTI: Ni {money|thao}, lakini kwako ni {money|soo nane}.
NJERI: {address|Manze} {verb|nimesota}. Sina {noun|doo} kabisa.
OTI: Usinibebe {noun|ufala}. Si ulikuwa {place|mboka} jana?
NJERI: {noun|Mdosi} hajanilipa, na beshte yangu {idiom|alikula fare}.
OTI: Hiyo ni {adjective|noma sana}. {idiom|Form ni gani} sasa?
