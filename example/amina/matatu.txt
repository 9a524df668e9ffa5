KEVO: {greeting|Niaje} {address|msee}, unaenda {place|tao}?
SHIKO: Eeh, lakini sina {noun|doo}. Jana Oti {idiom|alikula fare yangu}.
KEVO: [laughs] Huyo {address|buda} ni {adjective|noma sana}.
SHIKO: Hii {noun|nganya} inalipisha {money|mbao} ama {money|chwani}?
KEVO: {noun|Konda} amesema ni {money|soo moja} juu ya mvua.
SHIKO: Wacha tu{loan|chill} kiasi, ita{verb|shuka}.
KEVO: {greeting|Poa}. Lakini {noun|makarao} wako kwa stage.
SHIKO: Basi {idiom|tupige lami} hadi {place|mtaa}.
