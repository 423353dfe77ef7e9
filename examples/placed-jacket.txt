# The jacket of jacket.txt on another check. Its shaped seams match only the bars, a main stripe runs
# down the centre back and the collar, and the back's hem is on a main bar.
units cm
width 150
repeat 7 6.5
check 3 2.5
nap yes
gap 0.5
tolerance 0.1

piece right-back
  outline 0,3 4,2.7 7,1.7 9,0 24,5 22.6,11 22,16 22.3,20 23.2,23 25,25
  outline 23,34 22,44 22.7,58 24,78 1.5,78 2,44 0.4,24
  grain 12,10 12,70
  point centre 1.2,14
  point side 23,70
  point hem 12,74
piece left-back mirrors right-back

piece left-front
  outline 14,0 28,5 26.3,12 25.2,18 25.2,22 26.4,25.5 29,27.5 31,28 29.8,44 30.3,60 31,79
  outline 14,80 9,79.3 5.4,77 3.2,73 2.2,67 2,46 0,30 0,13 9,10 12.4,7 13.7,4
  grain 17,10 17,70
  point button 5.8,48
  point side 29.6,70
  point armhole 24.2,18
  point pocket 11,54
piece right-front mirrors left-front

piece left-side
  outline 0,4 3,5.3 7,5.6 11,4.4 14,2 15.5,0 17,0.5 15.4,10 14.8,20 16,36 17.5,54 0,55 1.2,20
  grain 8,10 8,50
  point front 1.3,46
  point back 15.8,46
piece right-side mirrors left-side

piece left-sleeve
  outline 0,15 3,13 5.5,8.5 8.5,4 12.5,1 17,0 21.5,1 26,4 30,9 30.6,22 30,37 23,66 3,63 4,36
  grain 16,5 16,60
  point armhole 5.6,10.5
  point forearm 5,36
piece right-sleeve mirrors left-sleeve

piece left-undersleeve
  outline 0,7 4,8 8,7.4 12,5.4 15.5,2.6 18,0 19.4,13 19,28 13,56 1.5,54 2.6,27
  grain 10,12 10,50
  point forearm 3.6,27
piece right-undersleeve mirrors left-undersleeve

piece left-facing
  outline 14,0 18,1.4 16,14 13,30 11.5,46 12,66 14,80 9,79.3 5.4,77 3.2,73 2.2,67 2,46
  outline 0,30 0,13 9,10 12.4,7 13.7,4
  grain 7,20 7,60
piece right-facing mirrors left-facing

piece left-pocket
  outline 0,0 17,0 17,17 16,19.8 13,21 4,21 1,19.8 0,17
  grain 8,2 8,18
  point corner 1,3
piece right-pocket mirrors left-pocket

piece collar
  outline 0,2 10,0.5 22,0 34,0.5 44,2 42,10 33,8.5 22,8 11,8.5 2,10
  grain 22,1 22,7
  point centre 22,4

# This one is cut on the bias.
piece undercollar
  outline 0,2 10,0.5 22,0 34,0.5 44,2 42,10 33,8.5 22,8 11,8.5 2,10
  grain 19,1 25,7

seam centre-back    left-back.centre     right-back.centre
seam centre-front   left-front.button    right-front.button
seam left-hip       left-front.side      left-side.front  along
seam right-hip      right-front.side     right-side.front along
seam left-vent      left-side.back       left-back.side   along
seam right-vent     right-side.back      right-back.side  along
seam left-armhole   left-front.armhole   left-sleeve.armhole
seam right-armhole  right-front.armhole  right-sleeve.armhole
seam left-forearm   left-sleeve.forearm  left-undersleeve.forearm
seam right-forearm  right-sleeve.forearm right-undersleeve.forearm
seam left-patch     left-front.pocket    left-pocket.corner
seam right-patch    right-front.pocket   right-pocket.corner

# A mirror doesn't inherit places, so each half of the back has its own.
place left-spine  left-back.centre  across 0
place right-spine right-back.centre across 0
place collar      collar.centre     across 0
place left-hem    left-back.hem     along 0
place right-hem   right-back.hem    along 0
