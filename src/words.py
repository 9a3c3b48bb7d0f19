"""Searches names and directions by whole words, whatever their case, accents or punctuation."""
import re
import unicodedata


def plain_words(text):
    """Returns lower-case words and numbers with one space between them, and no accents or punctuation."""
    letters = "".join(c for c in unicodedata.normalize("NFKD", text.casefold()) if not unicodedata.combining(c))
    return " ".join(re.findall(r"[^\W\d_]+|[0-9]+", re.sub(r"[&+/,]", " and ", letters)))


def has(words, pattern):
    return re.search(rf"\b({pattern})\b", words)


def without(words, pattern):
    return " ".join(re.sub(rf"\b({pattern})\b", "", words).split())
