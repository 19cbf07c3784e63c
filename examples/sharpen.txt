# Develops and sharpens a 1920 x 1080 photo.
# name      size     align first last
raw         4147200  64    0     1
rgb         6220800  64    1     5
luma        2073600  64    2     4
blurred     2073600  64    3     4
detail      2073600  64    4     5    overwrites luma blurred
sharpened   6220800  64    5     7    overwrites rgb
histogram   1024     4     6     7
toned       6220800  64    7     8    overwrites sharpened
thumbnail   388800   16    8     9
