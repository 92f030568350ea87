// A lander as the file that Save a copy writes, and back.
import json
import ./rules/lander { Lander }

pub fn write(lander: Lander) -> Text { json.pretty(json.encode(lander)) }

pub fn read(text: Str) -> Lander { json.decode_strict<Lander>(text) }
