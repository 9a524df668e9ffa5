KEVO: {greeting|Niaje} {noun|msee}, unaenda {place|tao}?
SHIKO: Eeh, lakini sina {money|doo}. Jana Oti {verb|alikula} {loan|fare} yangu.
KEVO: [laughs] Huyo {address|buda} ni {adjective|noma} sana.
SHIKO: Hii {noun|nganya} inalipisha {money|mbao} ama {money|chwani}?
KEVO: {noun|Konda} amesema ni {money|soo} {money|moja} juu ya mvua.
SHIKO: Wacha {loan|tuchill} kiasi, itashuka.
KEVO: {greeting|Poa}. Lakini {noun|makarao} wako kwa {loan|stage}.
SHIKO: Basi {idiom|tupige lami} hadi {place|mtaa}.
