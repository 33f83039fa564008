# matchodds

Exact tennis match chances, from each player's chance of winning a point on serve.
