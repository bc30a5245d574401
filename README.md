# Shared Annealer Load Board

An HTTP service where a glass studio's members book pieces into shared annealers, without making
anyone else's promised pickup late.
