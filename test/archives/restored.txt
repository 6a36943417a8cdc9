# Archives that the program saved, and the CRC-32 of the table that each restores.
# People keep such files for years, so never pack these again or change a checksum. If one stops
# matching, the decoder has changed: undo that, or add a version and keep reading these.
#
# archive     table     profiles  made from                tolerance  threshold
first.reef    e853bc4c  1         (not recorded)           0.02       29
month.reef    96c42919  6         mooring.py 2880 16 900   0.02       29
lossless.reef ddb6a2b1  2         mooring.py 1100 12 300   0          29
coarse.reef   fc3fc344  4         mooring.py 2100 24 600   0.25       26.0005
short.reef    4037f46b  0         mooring.py 5 1           0.1        29
rough.reef    b858f631  2         rough.py 1600 2          0.02       26
fine.reef     360d8d26  0         rough.py 540 7           0.000002   26
whole.reef    1bbfaba6  0         rough.py 600 0           1          25.5
surge.reef    3b23773e  1         surge.py                 0.2        29
#
# This one is in version 2, and was packed with --places 2.
rounded.reef  ef68c46c  2         mooring.py 1100 12 300   0.03       29
#
# This one is in version 3, where each profile has its own span, and also had --places 2.
ends.reef     82b92f36  2         ends.py                  0.03       27
