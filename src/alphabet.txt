A 03 3b 63|16 56
B 03 0b 2b ~5b ~57 27 07|27 ~67 ~63 23 03
C 6a ~5b 4b ~0b ~03 43 ~53 64
D 03 0b 2b ~6b ~63 23 03
E 5b 0b 03 53|07 47
F 5b 0b 03|07 47
G 6a ~5b 4b ~0b ~03 33 ~63 67 37
H 03 0b|53 5b|07 57
I 13 1b|03 23|0b 2b
J 4b 45 ~43 ~03 05
K 03 0b|5b 06|28 53
L 0b 03 53
M 03 0b 46 8b 83
N 03 0b 63 6b
O 07 ~0b ~6b ~63 ~03 07
P 03 0b 2b ~5b ~56 26 06
Q 07 ~0b ~6b ~63 ~03 07|45 62
R 03 0b 2b ~5b ~57 27 07|27 53
S 5a ~4b 3b ~0b ~08 ~56 ~53 23 ~13 04
T 0b 6b|3b 33
U 0b 06 ~03 ~63 66 6b
V 0b 33 6b
W 0b 23 49 63 8b
X 0b 63|03 6b
Y 0b 37 6b|37 33
Z 0b 5b 03 53
Ŋ 03 0b 64|6b 63 ~60 31
a 59 53|58 ~49 39 ~09 ~03 23 ~43 55
b 0c 03|07 ~19 39 ~59 ~53 23 ~13 04
c 48 ~49 29 ~09 ~03 23 ~33 44
d 5c 53|58 ~49 39 ~09 ~03 23 ~43 55
e 06 56 ~59 ~09 ~03 33 ~43 54
f 4c ~1c 19 13|09 39
g 59 53 ~50 20 ~10 01|58 ~49 39 ~09 ~03 23 ~43 55
h 0c 03|07 ~19 39 ~59 56 53
i 09 03|0b 0b
ı 09 03
j 29 22 ~20 00|2b 2b
k 0c 03|49 05|16 43
l 0c 04 ~03 13
m 09 03|07 ~19 29 ~49 47 43|47 ~59 69 ~89 87 83
n 09 03|07 ~19 39 ~59 56 53
o 06 ~09 ~59 ~53 ~03 06
p 09 00|07 ~19 39 ~59 ~53 23 ~13 04
q 59 50|58 ~49 39 ~09 ~03 23 ~43 55
r 09 03|06 ~19 39
s 48 ~39 29 ~09 ~07 ~45 ~43 23 ~13 04
t 1b 15 ~13 33|09 39
u 09 06 ~03 23 ~43 55|59 53
v 09 23 49
w 09 23 48 63 89
x 09 53|03 59
y 09 23|59 22 ~10 00
z 09 49 03 43
0 07 ~0b ~5b ~53 ~03 07
1 09 2b 23
2 09 ~0b ~5b 59 ~57 03 53
3 0a ~1b 2b ~5b ~57 27 ~57 ~53 23 ~13 04
4 43 4b 05 65
5 5b 1b 07 ~18 28 ~58 ~53 23 ~13 04
6 4b ~0b 06 ~03 ~53 ~58 ~18 06
7 0b 5b 23
8 37 ~07 ~0b ~6b ~67 37 ~07 ~03 ~63 ~67 37
9 13 ~53 58 ~5b ~0b ~06 ~46 58
. 03 03
, 14 02
: 04 04|08 08
; 14 02|18 18
! 0b 06|03 03
? 09 ~0b ~4b ~48 27 26|23 23
' 1b 09
’ 1b 09
- 07 37
/ 02 4c
( 2c ~09 ~04 21
) 0c ~29 ~24 01
% 03 6b|0a ~0b ~2b ~28 ~08 0a|44 ~46 ~66 ~63 ~43 44
