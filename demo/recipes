# What the stand-in builder does. A run that no line matches passes.
#   fails MESSAGE       prints the message and fails
#   fails-once MESSAGE  the same, but passes when it's repeated
#   needs BYTES         runs out of room if it has less
#   sleeps SECONDS      takes that long
#
# package  compiler  stage  action      detail
core       any       build  sleeps      0.2
parser     cc-2      build  fails       /src/parser/lex.c:41:7: error: implicit declaration of 'gets'
getopts    cc-2      build  fails       ../getopts/main.c:230:12: error: implicit declaration of 'gets'
floats     cc-2      test   fails       round_half failed at tests/round.c:88
simd       cc-1      build  fails       simd.c:12:1: error: unknown attribute 'vector'
gopher     any       build  fails       net/gopher.c:3:10: error: sys/stropts.h: no such file
sockets    cc-2      test   fails-once  error: address already in use
graphics   any       build  needs       1500000
browser    any       build  needs       100000000
