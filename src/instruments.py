"""Tells which string sections read a staff, by its name in English, Italian, German or French."""
import re
import unicodedata

from musicxml import BadScore

FAMILY_NAMES = {
    "violin": r"violin(s|o|i|e|en)?|violons?|geigen?|vlns?|vl|vn[io]?",
    "viola": r"violas?|violen?|bratschen?|vlas?|vle|va",
    "cello": r"(violon)?cell(os?|i|es?)?|vcs?|vlc|vcl",
    "bass": r"([ck]ontr[ae]b|(double|string) ?)b?ass(es?|o|i)?|violone|cb|kb|db",
}
FAMILY_SOUNDS = {"violin": "strings.violin", "viola": "strings.viola", "cello": "strings.cello", "bass": "strings.contrabass"}

# Singers have these names too, so they only count just below the listed family, or as a further staff of their own.
SHARED_NAMES = {"viola": (r"altos?", "violin"), "bass": (r"bass(es?|o|i)?", "cello")}
FURTHER_STAFF = r"[2-9]|ii|iii|iv|b|div\w*"

SOLO = r"sol[oi]|soloist|principale|concertante|amore|gamba"
WINDS_AND_DRUMS = (
    r"flutes?|flaut[oi]|floten?|piccol[oi]|recorders?|obo(e[sn]?|i)|hautbois|[ck]larinet\w*|cl|sax\w*"
    r"|bassoo?ns?|fagott\w*|horn(s|er)?|corn[oi]|cors?|cornet\w*|trumpets?|tromb[ae]|trompet\w*"
    r"|trombon\w*|posaunen?|tbn|tuba|timpani|pauken|timbales|drums?"
)
OTHER_INSTRUMENTS = rf"{WINDS_AND_DRUMS}|guitars?|electric|in db"
FIRST = r"(1|i|first|prim[oi]|erste|premiers?)( ?[a-h]| st)?"
SECOND = r"(2|ii|seconds?|second[oi]|zweite)( ?[a-h]| nd)?"
AND = r"and|e|und|et"

# A staff that's in no section is doubtful, unless it has one of these names or sounds.
SINGERS = (
    r"\w*sopran\w*|mezzo|contralt\w*|\w*tenor\w*|\w*bar[iy]ton\w*|voices?|vocals?|voc[ei]|voix|(sing|gesangs?)stimmen?"
    r"|gesang|canto|chant|choirs?|chorus|cor[oi]|\w*chor|ch(oe|œ)urs?"
)
KNOWN_NAMES = "|".join([
    SINGERS,
    WINDS_AND_DRUMS,
    r"\w*(floten?|[ck]larinet\w*|bassoo?ns?|fagott\w*|horn(s|er)?|trompeten?|posaunen?|tub(as?|en?))",  # Compounds too.
    r"ottavino|hoboen?|heckelphone?|clarin[oi]|euphonium|(oph|of)icleide|cimbasso|serpent|winds?|woodwinds?|brass",
    r"fl|picc|ob|clar|kl|klar|bsn|fg|fag|hns?|tpts?|trp|trb|tba|timp|pk|perc|hp|pf|pno|org|cemb",
    r"percussion[eis]?|schlag(zeug|werk)|batteri[ae]|\w*trommeln?|tamb[ou]\w*|cassa|caisse|cymbale?s?|piatti|becken",
    r"triang\w*|tam ?tam|gongs?|castanets|bells?|chimes|campan\w*|cloches|glocken\w*|(xylo|xilo|vibra)(ph|f)on\w*|marimba",
    r"harps?|harpes?|harfen?|arp[ae]",
    r"piano(s|forte)?|fortepiano|klavier|keyboards?|celest[ae]|harpsichord|(clavi)?cembalo|clavecin|organo?|orgel|orgue|harmonium",
])
KNOWN_SOUNDS = ("voice.", "wind.", "brass.", "drum.", "metal.", "wood.", "rattle.", "pitched-percussion.", "pluck.harp", "keyboard.")
STRING_NAMES = "|".join([*FAMILY_NAMES.values(), r"viol\w*|strings?|archi|streicher|cordes"])
CONTINUO = r"continuo|basse continue|generalbass|^b ?c$"

# A slash or a comma usually means "and". In "Violin I/2" it only sets off the staff's own number.
OWN_NUMBER_JOINT = re.compile(r"\b(i)[. ]*[/,] *(?=[0-9])", re.IGNORECASE)


def sections_of(staves):
    """Returns the names of the sections that read each staff. The staves are in score order."""
    return [
        staff.given_sections if staff.correction else guessed_sections(staff, name, families)
        for staff, name, families in guesses(staves)
    ]


def guessed_sections(staff, name, families):
    sections = [family for family in families if family != "violin"]
    return violin_sections(name, staff) + sections if "violin" in families else sections


def guesses(staves):
    """Yields each staff with its name in plain words and its families, which may depend on the guess for the staff above."""
    above, name_above = [], ""
    for staff in staves:
        name = plain_words(OWN_NUMBER_JOINT.sub(r"\1 ", staff.name))
        above, name_above = families_of(name, staff.sound, above, name_above), name
        yield staff, name, above


def doubts_of(staves, owners):
    """Returns whether each staff is doubtful where it has notes. A keyboard's sound may only be a template's."""
    without_keyboards = [staff._replace(sound="") if sounds_like_keyboard(staff) else staff for staff in staves]
    return [
        not staff.correction and (sounds_like_keyboard(staff) and bool(families) or may_be_strings(staff, sections))
        for staff, sections, (_, _, families) in zip(staves, owners, guesses(without_keyboards))
    ]


def sounds_like_keyboard(staff):
    return staff.sound.startswith("keyboard.")


def may_be_strings(staff, sections):
    """Whether the staff may have music for a section besides `sections`, which are known to read it."""
    name = plain_words(staff.name)
    if has(name, CONTINUO):  # Its sound is that of only one of its players.
        return not sections or staff.sound in FAMILY_SOUNDS.values() and not has(name, STRING_NAMES)
    if sections:
        return False

    # "Contrabass Clarinet" names no string, but "Fagotti e Bassi" and "Tenor Viol" may.
    pieces = re.split(rf" (?:{AND}|con|col|with|mit|avec) ", name)
    unknown = " and ".join(piece for piece in pieces if not has(piece, KNOWN_NAMES) or has(piece, r"viol\w*|cell[oi]"))
    if has(unknown, STRING_NAMES) and has(name, SOLO):
        return True
    if staff.sound.startswith(KNOWN_SOUNDS):
        return False
    if has(unknown, STRING_NAMES):
        return True
    if any(has(unknown, pattern) for pattern, _ in SHARED_NAMES.values()):
        return not has(name, SINGERS)  # "Tenor & Bass" is a choir's staff.
    return not has(name, KNOWN_NAMES)


def plain_words(text):
    """Returns lower-case words and numbers with one space between them, and no accents or punctuation."""
    letters = "".join(c for c in unicodedata.normalize("NFKD", text.casefold()) if not unicodedata.combining(c))
    return " ".join(re.findall(r"[^\W\d_]+|[0-9]+", re.sub(r"[&+/,]", " and ", letters)))


def has(words, pattern):
    return re.search(rf"\b({pattern})\b", words)


def families_of(name, sound, above, name_above):
    if has(name, SOLO) or sound.startswith(("voice.", "wind.", "brass.", "drum.", "keyboard.")):
        return []
    words = " and ".join(piece for piece in re.split(rf" (?:{AND}) ", name) if not is_other_instrument(piece))
    found = {family for family, pattern in FAMILY_NAMES.items() if has(words, pattern)}
    for family, (pattern, neighbor) in SHARED_NAMES.items():
        # "Altos" below "Altos" is a further staff, and so is "Alto 2" below "Viola". A plain "Alto" there sings.
        is_further = family in above and (has(words, FURTHER_STAFF) or not has(name_above, FAMILY_NAMES[family]))
        if has(words, pattern) and (neighbor in {*above, *found} or is_further):
            found.add(family)
    if not found and not has(name, OTHER_INSTRUMENTS):
        found = {family for family in FAMILY_SOUNDS if sound == FAMILY_SOUNDS[family]}
    return [family for family in FAMILY_NAMES if family in found]


def is_other_instrument(words):
    """A bass's names may only give another instrument's size, as in "Contrabass Clarinet". A cello's can't."""
    return has(words, OTHER_INSTRUMENTS) and not any(has(words, FAMILY_NAMES[family]) for family in ["violin", "viola", "cello"])


def violin_sections(name, staff):
    """The first number in the name decides, since "Violin I 2" is a staff of the first violins. "I-II" is both."""
    if has(name, OTHER_INSTRUMENTS):  # A number might be that instrument's.
        raise BadScore(f'the staff "{staff.name}" names violins and another instrument, so it has to be named for one of them')
    number = has(name, f"{FIRST}|{SECOND}|[0-9]+|iii|iv")
    rest = name[number.start():] if number else ""
    if re.match(rf"{FIRST} ({AND}) (({FAMILY_NAMES['violin']}) )?{SECOND}\b|i ii\b", rest):
        return ["violin1", "violin2"]
    if re.match(rf"{FIRST}\b", rest):
        return ["violin1"]
    if re.match(rf"{SECOND}\b", rest):
        return ["violin2"]
    raise BadScore(f'the staff "{staff.name}" has to be named as Violin I, Violin II or a solo')
