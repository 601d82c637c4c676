# Lunch Up the Pillar

A rhythm notation made of rope pulls, which turns a hermit's rising lunch basket into a piece of
music and a safety card score.
