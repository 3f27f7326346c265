title: Ode to Joy
key: D major
time: 4/4

|-------------------|-------------------|-------------------|-------------------||
|                   |                   |                   |                   ||
|-------------------|-------------------|-------------------|-------------------||
|              |    |  |                |                   |                   ||
|----------|---|----|--|---|------------|-------------------|-------------------||
|  |   |   |   @    |  @   |   |        |              |    |  |                ||
|--|---|---@--------|------@---|---|----|----------|---|----|--|----|\--|-------||
|  @   @            |          @   |    |  |   |   |   @    |  @.   |   |       ||
|-------------------|--------------@----|--|---|---@--------|-------@---O-------||
                                           @   @
