#!/usr/bin/env python3
# Checks that no command holds every book, or every slip, in memory at once. Each of those has all the
# pictures inside it, so together they come to more than twice the limit.
import sys

sys.dont_write_bytecode = True
import album

HOUSEHOLDS, PHOTOS = 50, 2

album.check_every_command(HOUSEHOLDS, PHOTOS, max_bytes=HOUSEHOLDS * PHOTOS * album.PICTURE_BYTES // 2)
