"""The words and sounds that the library knows, in English, Italian, German and French.

Each pattern is for `words.has`, so it's in lower case and has no accents or punctuation.
"""

# Strings. A family is a kind of instrument. The violins have two sections, and each other family has one.

SECTIONS = ["violin1", "violin2", "viola", "cello", "bass"]
FAMILY_NAMES = {
    "violin": r"violin(s|o|i|e|en)?|violons?|geigen?|vlns?|vl|vn[io]?",
    "viola": r"violas?|violen?|bratschen?|vlas?|vle|va",
    "cello": r"(violon)?cell(os?|i|es?)?|vcs?|vlc|vcl",
    "bass": r"([ck]ontr[ae]b|(double|string) ?)b?ass(es?|o|i)?|violone|cb|kb|db",
}
VIOLIN = FAMILY_NAMES["violin"]

# Singers have these names too, so they only count just below the listed family, or as a further staff of their own.
SHARED_NAMES = {"viola": (r"altos?", "violin"), "bass": (r"bass(es?|o|i)?", "cello")}
SHARED_WORDS = "|".join(pattern for pattern, _ in SHARED_NAMES.values())

# Beyond the families' names, these suggest strings without saying which.
VIOL = r"viol\w*"
STRING_NAMES = "|".join([*FAMILY_NAMES.values(), VIOL, r"strings?|archi|streicher|cordes"])
CONTINUO = r"continuo|basse continue|generalbass|^b ?c$"

SOLO = r"sol[aeio]|solist\w*|seule?s?|principale|concertante|amore|gamba"


# Everyone else. There are two lists, since they answer two questions, and neither holds the other:
# - LOOKALIKES keep a staff out of a section that it seems to name. A harp isn't one, so "Kb. Harp" is the basses'.
# - KNOWN_NAMES spare a staff from being doubtful. A guitar isn't one, so "Bass Guitar" is doubtful.

WINDS_AND_DRUMS = (
    r"flutes?|flaut[oi]|floten?|piccol[oi]|recorders?|obo(e[sn]?|i)|hautbois|[ck]larinet\w*|cl|sax\w*"
    r"|bassoo?ns?|fagott\w*|horn(s|er)?|corn[oi]|cors?|cornet\w*|trumpets?|tromb[ae]|trompet\w*"
    r"|trombon\w*|posaunen?|tbn|tuba|timpani|pauken|timbales|drums?"
)
SINGERS = (
    r"\w*sopran\w*|mezzo|contralt\w*|\w*tenor\w*|\w*bar[iy]ton\w*|voices?|vocals?|voc[ei]|voix|(sing|gesangs?)stimmen?"
    r"|gesang|canto|chant|choirs?|chorus|cor[oi]|\w*chor|ch(oe|œ)urs?"
)

# Beside one of these, "Alto", "Contrabass" or "Db" is only a size or a key, and a number may not be the violins'.
LOOKALIKES = rf"{WINDS_AND_DRUMS}|guitars?|electric|in db"

# Singers, winds, brass, percussion, harps and keyboards.
KNOWN_NAMES = "|".join([
    SINGERS,
    WINDS_AND_DRUMS,
    r"\w*(floten?|[ck]larinet\w*|bassoo?ns?|fagott\w*|horn(s|er)?|trompeten?|posaunen?|tub(as?|en?))",  # Compounds too.
    r"ottavino|hoboen?|heckelphone?|clarin[oi]|euphonium|(oph|of)icleide|cimbasso|serpent|winds?|woodwinds?|brass",
    r"fl|picc|ob|clar|kl|klar|bsn|fg|fag|hns?|tpts?|trp|trb|tba|timp|pk|perc|hp|pf|pno|org|cemb",
    r"percussion[eis]?|schlag(zeug|werk)|batteri[ae]|\w*trommeln?|tamb[ou]\w*|cassa|caisse|cymbale?s?|piatti|becken",
    r"triang\w*|tam ?tam|gongs?|castanets|bells?|chimes|campan\w*|cloches|glocken\w*|(xylo|xilo|vibra)(ph|f)on\w*|marimba",
    r"harps?|harpes?|harfen?|arp[ae]",
    r"piano(s|forte)?|fortepiano|klavier|keyboards?|celest[ae]|harpsichord|(clavi)?cembalo|clavecin|organo?|orgel|orgue|harmonium",
])

# What may go with one of those names, as in "Bass Clarinet in B flat ad lib.".
KNOWN_DETAILS = "|".join([
    FAMILY_NAMES["bass"],
    SHARED_WORDS,
    r"english|french|anglais|inglese|grande?|gran|grosse|snare|in \w+( flat| sharp)?|ad lib(itum)?",
])

# These double the bass line, and have no bass size. So "Fagotti Bassi" is two names, as if on two lines.
DOUBLES_THE_BASS = r"fagott\w*|fag|fg|bassoo?ns?|bsn|(clavi)?cembalo|cemb|harpsichord|clavecin|organo?|org|orgel|orgue"
BASS_LINE = r"\w*bass(es|o|i)|(double|string) bass"


# Joints and directions

AND = r"and|ed?|und|u|et"
WITH = r"con|col|with|mit|avec|or?|oder|ou"
WITHOUT = r"senza|without|ohne|sans"
DIVIDE = r"div|divis([aio]|ee?s?)?|divided?|geth?(eilt)?"


# MusicXML's standard sounds, or how they begin

FAMILY_SOUNDS = {"violin": "strings.violin", "viola": "strings.viola", "cello": "strings.cello", "bass": "strings.contrabass"}

# Both kinds keep a staff out of the section that it names. A weak sound leaves a doubt, since it may only
# be a template's or another player's.
WINDS_AND_VOICES = ("voice.", "wind.", "brass.")
WEAK_SOUNDS = ("keyboard.", "drum.")

KNOWN_SOUNDS = (*WINDS_AND_VOICES, *WEAK_SOUNDS, "metal.", "wood.", "rattle.", "pitched-percussion.", "pluck.harp")
