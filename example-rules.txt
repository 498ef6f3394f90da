# An example season. These aren't the regulations of any real water. Lengths are in inches.
species walleye: daily 4, possession 8, slot 19.5-28
species sauger: daily 6, possession 12
group walleye/sauger = walleye + sauger: daily 6, possession 12

species northern pike: daily 3, possession 3, slot 30-40
species lake trout: daily 2, possession 4, slot 0-14.999  # a minimum length of 15
species sturgeon: daily 0  # catch and release only
species carp: no limit
