# Buried snow layer tracker

Matches layers across a season's CAAML snow pit profiles, as SPEC.md describes.
