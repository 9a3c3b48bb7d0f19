# The library needs only Python's standard library, and these files of its own.
# files: src/musicxml.py src/movements.py src/divisi.py src/correcting.py src/assigning.py src/guessing.py
# files: src/violins.py src/doubts.py src/names.py src/labels.py src/vocabulary.py src/words.py
