title: Little duet
key: G major
time: 3/4
tempo: 90
voices: 2

           |===|===|===|
   |       |   |   |   |      |       |
|--|-------|---|---|---|---|--|-------|----||
|  |       |   |   |   |   |  |       |    ||
|--@-------|---|---|---@~~~|~~O-------|----||
|         #@   |   @       |          @    ||
|--------------@-----------|---------------||
|                          |               ||
|--O---------------@-------|---------------||
|  |               |       |  O.           ||
|--|---------------|-------|--|------------||
   |               |          |
