// Tunes that the tests of several subjects use.

pub const amazing_grace = """
  title: Amazing Grace
  key: G
  time: 3/4
  pickup: 1/4
  tempo: 80

                     [---3---]
  |-------|------------------------|---------------||
  |       |          |===|===|     |               ||
  |-------|----------|---|---|-----|--|-------|----||
  |       |  |       |   |   |     |  |       |    ||
  |-------|--|-------@---|---|-----|--O-------|----||
  |       |  |           @   |     |          @    ||
  |--|----|--O---------------@-----|---------------||
  |  |    |                        |               ||
  |--|----|------------------------|---------------||
     @
  """

pub const whole_f = """
  |---------|
  |         |
  |---------|
  |         |
  |---------|
  |         |
  |---------|
  |  O      |
  |---------|
  """
