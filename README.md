# erec
Fits self-ending bit strings into equal slots by tucking overflow into other slots' spare room, so every item starts at a known place with no index.
