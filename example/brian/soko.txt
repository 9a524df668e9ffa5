NJERI: {greeting|Sasa} {noun|msee}! Hizi {noun|njumu} ni ngapi?
OTI: Ni {money|thao}, lakini kwako ni {money|soo nane}.
NJERI: {address|Manze} nime{verb|sota}. Sina {money|doo} kabisa.
OTI: {idiom|Usinibebe ufala}. Si ulikuwa {place|mboka} jana?
NJERI: {noun|Mdosi} hajanilipa, na {noun|beshte} yangu {verb|alikula} {loan|fare}.
OTI: Hiyo ni {adjective|noma} sana. {idiom|Form ni gani} sasa?
