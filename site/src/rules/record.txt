1 6! 3 3 1!? 5! 4! 3
2 5! 3 4! 4! 5! 1!? 3 1 4! 2!? 4! 5! 3! 6! 5! 2! 5! 4! 6!
3 5! 4! 6! 6! 1? 2? 5! 3! 5 3!? 6! 2! 4! 5! 3? 5! 2! 6! 5!
4 5! 4 4 6! 5 1? 5! 5! 4! 2!? 4! 6! 5! 3? 5! 4! 2 6! 5!
5 5! 4! 6! 4! 1? 1? 4! 5! 2? 3!? 6 2! 5! 3!? 1? 2! 6! 4! 3
6 1 1 2! 4! 3? 3? 4! 5 1? 5! 2? 6! 5 1? 2? 6! 5 5 6!
7 6 4! 5! 6 2? 2? 6 6 1? 3!? 3? 2 6 2? 6! 1! 6 4! 4!
8 5 6! 5 5 1? 2? 5 1 5 4!? 5 4! 3! 1? 1? 3! 3! 2 4!
9 6! 4 4 4 1? 2? 4 5! 1? 4! 3? 1! 4 2? 3? 2 4 6! 2
10 3! 2! 1! 4! 4! 1? 5 2!? 6 3! 1? 1? 1? 1? 5! 1! 5 4! 1!? 2? 5 1! 4! 2? 3? 1 5 5! 5! 4! 5 4! 4! 1! 3! 3! 6
11 6 4! 5! 5! 4! 1 3? 3? 6! 5! 1? 5 3!? 1? 4! 5! 3 3!? 6! 1? 1? 3! 5! 1? 1? 1? 1 3! 5! 5! 2!? 1? 2 3! 5! 4! 2
12 5! 5! 6! 4! 6! 1? 1? 3? 4 6! 2 2? 5 2!? 6! 4 1? 2? 3! 5 3? 2 6! 2? 6! 5? 1? 5! 6! 6 2? 6 2 5! 6 6 5!
13 2! 2! 1 6! 6 4 2! 3 2 4! 3? 4 1? 1? 2 6 2? 1? 5! 1 1? 3! 6 6! 4 3? 4! 6! 6 2? 2? 1? 5! 4! 6 6 5!
14 1! 1! 6! 5 4! 3? 3? 2? 4! 3! 2? 1? 5? 6? 6! 4! 4! 2? 4!? 1 2? 6! 5 6 5 3? 1 6! 6! 1? 6? 2? 5 6! 4 5 5
15 3 6 6 6 5! 6! 2? 2? 6 4! 1? 5 1? 1 5! 6! 2? 4!? 4!? 5 5 1! 1 6! 1 1? 2? 3 5! 1 5? 1? 3 6! 4! 4! 6!
medium-0 6 6 5! 5! 2? 1? 6 1 4!? 3!? 6 3! 5! 3? 6 6 5! 5! 6
medium-1 5! 1 6 3! 2? 3? 6 5! 1? 3!? 2? 4! 5! 6! 1? 4! 1! 6 5!
medium-2 2! 2! 3! 6! 2? 2? 5 5 1? 1!? 1? 6! 4! 1? 2? 6! 4! 5 1
medium-3 3! 5 5 1 3? 2? 5 2! 2 6! 1? 6! 6! 1? 3? 5 6! 2 2!
medium-4 4! 3 6! 4! 2? 1? 5! 5! 5 6! 1? 6! 4 2? 5 6! 6! 4 4
medium-5 4! 6! 3! 6! 2? 6 4! 2 4! 1!? 2? 4! 1! 6 3? 6! 6! 6! 5
medium-6 5 4! 5 5 1? 2? 4! 5 2? 3!? 3? 5 4! 1? 5! 2! 5 6! 6!
medium-7 5! 6 4! 6 1? 2? 3! 5! 5 4!? 5 3! 5! 1? 2? 6 5! 6 5!
medium-8 1 5! 4 5! 3? 1? 6! 6! 2? 2!? 3? 2! 6! 6! 2? 4 1 3! 6!
medium-9 6! 5! 4 2! 1? 1? 4 1 3 1!? 1? 4 1 2!? 3 6! 4! 1 4!
medium-10 4! 6 6 1! 3? 2? 6 2 3? 5! 1? 5! 5! 2? 1? 5! 5! 4! 5!
medium-11 5! 5! 5! 2 1? 4! 4 2! 2? 3!? 1? 6! 2! 5 2? 5! 1 4 4
medium-12 5 5 4! 5 1? 1? 4! 4! 2? 1!? 1? 6! 1 2 2? 4! 1 1 6!
medium-13 4! 1 6! 5! 3!? 4 2 6! 1? 4! 1? 2 6! 2? 3!? 6! 4 5! 1
medium-14 5 6! 5 5 1? 2? 5 5! 5 4! 3!? 4! 2 1? 1? 6! 2 2 5!
medium-15 5! 5! 5! 4 2? 4!? 4 6! 1? 2!? 3? 6! 6! 5 5 4 1 6! 5!
medium-16 5! 6 3! 6 2? 1? 4! 5! 2? 3!? 3 1 6 5! 1? 2 1 5! 4!
medium-17 4 5! 3! 5! 1? 6? 4 1 2? 3!? 2? 4 6! 6 1? 4 1 6! 6!
medium-18 2! 4! 5! 4! 3? 1? 2 6 2? 4! 1? 3! 5! 1? 3? 6! 6 4! 1
medium-19 6 6 5! 6 2? 1? 4! 4! 2? 3!? 1? 5! 5! 6 3! 3! 3! 4! 2
medium-20 5! 5! 1! 6 2? 6! 5! 4! 1? 4! 1? 2! 4! 2? 5 3 4! 6 3
medium-21 4 6! 4 6! 1? 2? 6! 3! 3? 6! 2? 4 3! 1? 3? 5! 2 6! 3!
medium-22 5! 6 5! 4! 3? 2? 6 4! 3? 1!? 6! 1 6 4 4? 1 2! 3! 6!
medium-23 6 5! 4! 4! 1? 2? 6 4! 1? 3!? 4? 6 6 4? 1? 5! 6 1 5!
medium-24 5 6! 5 5 4 1? 6! 6! 4 3!? 1? 5 3! 2? 1? 5 4! 6! 6!
medium-25 2! 6! 3! 1 5 3!? 3! 5! 5 2!? 1? 6 4! 1? 2? 4! 5! 6 3!
medium-26 4! 6 5! 5! 3? 1? 4! 1 2? 4! 5! 5! 6! 1? 1? 3! 2 3! 4!
medium-27 2 6! 2 3! 6 6 3! 5! 3!? 2!? 2? 6! 5! 1? 1? 4 4 4 4
medium-28 3! 5 4! 2! 6 2? 5 2! 1? 6! 1? 6! 4! 1? 6 5 3 3 1
medium-29 6! 5 6! 6! 3? 1? 5 5 1? 2!? 4? 4! 5 4? 4 3 4! 4! 3
medium-65536 5! 2 6! 4! 3? 3? 3! 4! 2? 1!? 2? 3! 5 1? 6! 6! 5 5 2
medium-123456 2 5 5 4! 4? 2? 5 5 1? 3!? 5! 6! 6! 3? 4? 3! 4! 5 1!
medium-500000 5! 6 5! 6 2? 1? 5! 6 3? 5! 3? 1! 1! 2 1? 6 1! 2! 5!
medium-999999 1! 5 6! 3! 5! 2? 6! 5 1? 2!? 3? 5! 6! 1? 3? 1! 5 4! 2
medium-4294967295 6! 6! 6! 5 3? 1? 6! 6! 4 2!? 2? 5 5! 4? 5! 6! 3 2! 1!
large-0 2! 3! 1 5! 5 3 3? 3? 4! 6! 1? 1 1? 2? 4! 3! 2? 5! 6! 2? 2? 4! 6! 1 3 4! 2? 4! 6! 4! 1? 3? 4! 2! 2 6! 1
large-1 5! 4 4! 6 5! 3? 5! 1 5! 6 5! 5! 1? 6 5! 2! 1 2? 1!? 6 1? 6 3! 3? 3? 6! 6 6 4! 1? 1 2? 5! 4! 4! 5! 4!
large-2 6 6 5! 4! 3! 2 3! 2? 1 5! 1? 4 1? 6! 1 5! 1? 5! 1!? 4! 2? 3! 6 5 1? 2? 1? 6 6! 4! 2 1? 3! 6! 4! 6 2!
large-3 3! 4 4 1! 4! 5 1? 3!? 2 4 5 4 6! 5 5 6! 1? 1? 2! 5! 2? 6! 5! 1? 4? 6 4? 5 4 2? 3? 6! 5 5! 6! 6! 4!
large-4 6 5! 5! 4! 5! 6! 2? 2? 3! 1! 3? 2? 6 1? 5! 6 1? 3!? 2!? 2? 3 2! 3! 4! 1 5! 4 6 5! 1? 4 1? 4! 4! 5! 5! 4!
large-5 6 5! 5! 1 5! 3? 6! 3!? 1 3! 6! 4? 1? 3!? 6 4! 1? 1? 6! 2? 2? 5! 3! 2? 2 1? 5! 6 4! 6! 4 2? 4! 4! 4! 3! 5!
large-6 5! 3! 6! 5! 2 4! 6! 1? 2 5! 3? 2? 4 3? 5! 1! 2? 4 6! 1? 2 4 4! 3? 2? 2? 1? 5! 6! 1? 2 1? 4 6! 5! 4 5!
large-7 5! 6! 5! 6! 4 3? 4 1? 4 6! 2? 5! 2? 2? 5! 6! 1? 4 5! 4 2? 6! 5! 1 4? 1? 2? 4 5! 6! 4? 3!? 4 6! 1 1 6!
large-8 4! 1 2 2 4! 3 2!? 1? 6! 5! 1? 1? 3? 6 5! 1 2!? 4! 3!? 5 2? 5! 4! 5! 1? 1? 6 5! 5! 1? 2? 2? 6 6 6 5! 4!
large-9 5! 4! 3! 5! 6 4 2? 1? 5! 5! 1? 3? 3? 4 3! 4! 1? 2? 2! 2 2? 4! 5! 3!? 2? 3 4 4! 5! 3!? 5! 1? 5! 5! 2 2 3!
large-65536 1! 2 4! 3 1! 6! 4? 2? 3 3! 5! 1? 4? 4? 4 6! 6! 3? 1! 3 2? 6! 6! 3? 1? 5! 3? 4 5! 3? 6! 4 4 4 4 1! 4!
large-123456 5! 5! 6! 6! 6 4? 6! 1? 6! 6 2? 5 2 2? 4 2! 5? 5 2!? 5! 1? 4 6! 2 4 3? 3? 5! 6! 2? 5 4! 1 5! 4 5! 4
large-500000 1 2! 5! 5! 2! 1? 5! 1? 4 3! 4 1? 2? 4 3! 2! 3! 4! 4! 5 2! 2! 3! 2? 2? 2? 4 4 5! 1? 1? 3! 5! 4 6! 6! 6!
large-999999 4! 6 5! 6 5! 2? 2? 1? 6 4! 1? 2? 6 2? 6 5! 2? 6 5! 6 1 5! 4! 2? 3!? 3!? 1? 6 5! 6 1? 6 5! 1! 2 1! 2
large-20270101 3! 4! 1! 3! 4 3!? 5 3!? 5! 6! 1? 1? 2? 3! 3! 2 5 1? 1!? 5 2? 4 5! 2? 2? 1? 3!? 5! 4 5 1? 6! 2 6! 4 6! 2
large-20270102 4 6! 6! 5! 5! 3? 2? 2? 4 6! 4! 3 5! 6 1 6! 5! 3? 3!? 4? 2? 1 3! 4!? 2? 4? 1? 3 6! 1? 2? 6 5! 5! 4 4 1
large-20270103 6! 6! 5! 6! 3 3? 2? 1? 6! 2! 3? 2? 1 4! 6! 4! 5 6 1!? 6 1 5! 4 1? 6 5! 1 6! 6! 3? 6! 2? 6! 5! 5! 3 2!
large-20270104 2 3! 2 3! 6 3!? 4 1? 6! 6 2? 4! 3? 5! 2 5! 1? 1 2!? 1 6! 2 4! 2? 3? 3? 6! 3! 6 2? 1? 2? 5! 6 5! 4! 4!
large-20270105 2 2 3! 6! 3! 2? 4! 2 6! 5! 5 1? 3? 2? 6! 4 1? 5 5! 3? 1? 5! 4 4! 6! 2 1? 6! 4 2? 5 1? 4 6! 4 4 4
large-20270106 6! 6! 3! 2! 4 6! 1? 6! 5! 4 1? 3! 5 2 5! 4! 2? 4! 1!? 6! 1? 4 3! 2? 5 1 4 4 1 4 2? 1? 4 1 3! 4 6!
large-20270107 1 5! 5! 6! 1 6! 1? 2 3! 6 2? 2!? 3 2 3! 3! 1? 1? 1!? 1? 6! 3! 6 1? 3 1? 2? 1 6 1? 1? 6! 3! 2! 4! 4! 1
large-20270108 3 3 3 3 3 1? 2? 3? 4! 5! 1? 2 3? 1? 5! 2! 5! 3? 1! 2 4! 3 2! 3? 1? 1? 3? 2! 3 6! 5! 1 6! 5! 4! 6! 6!
large-20270109 2 2 1 5! 6! 1? 2? 3! 3! 6! 3 4! 3? 6! 6! 6! 2? 2? 1!? 2? 2? 3! 4 1? 4! 1 2? 6! 4 3? 5! 2? 3! 5! 1 4 3!
large-20270110 4! 5! 3! 5! 4! 1? 6! 2? 5! 1 2? 6 1? 3! 5! 1 4 1? 5! 2? 1? 3! 3! 5! 3? 3!? 1? 6 4! 2? 4? 2? 5! 4! 6 6 3!
large-20270111 1! 2 6 6 5! 4 3!? 1? 4! 2 6! 1? 2? 1? 5! 6! 4 1 6! 5! 1? 5! 6! 6! 6 2? 4? 6 6 2? 5? 2 5! 6 6 5! 5!
large-20270301 4! 3! 5! 3! 1! 5! 2? 1? 4 2 3? 1 4? 3? 3! 3! 5! 1? 1!? 1 1? 4 2 5! 2? 2? 2? 6! 6! 4! 4! 3? 4 6! 2 5! 3!
large-20271231 1 3! 5 6! 4! 6! 4? 1? 6! 5 3 2? 6! 4 5 5 1? 1? 3!? 5 1? 6! 4! 1? 1? 2? 1? 6! 5 3? 5! 2? 5 5! 1 3! 6!
large-20280229 5! 4! 4! 5! 6! 3? 4! 2? 5! 6! 1 1? 3? 2? 6! 3 2? 1? 5! 2? 5! 3 6! 1? 4! 6! 3? 6! 6! 3? 1? 1 2! 3 3 2! 2!
large-99991231 3! 3! 6! 6! 6! 1? 1? 2? 3! 5! 4! 2? 5 1 6! 5! 5? 5 2! 3!? 4! 4 4 2! 5 6! 1? 2 3! 5 1? 5 6! 5! 4 4 6!
large-4294967295 4 4 6! 3 4 1? 4! 3? 5! 4! 5 5 2 6! 4! 5! 6! 1? 1!? 1? 3? 4! 4! 2? 3? 2 2 6! 6! 2? 3? 2? 3 5! 6! 6! 6!
