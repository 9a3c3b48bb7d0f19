# The library needs only Python's standard library, and these files of its own.
# files: src/musicxml.py src/movements.py src/divisi.py src/correcting.py
# files: src/words.py src/vocabulary.py src/labels.py src/names.py src/violins.py src/guessing.py src/doubts.py
