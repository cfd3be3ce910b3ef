on: bhashya
[[together]] No one of the three is enough.
[[trust ... are]] Not mere opinion.
[[tattv- @ sutra]] That which is so.
