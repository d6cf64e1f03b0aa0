logtemplates records 1
1	5
1	[2]\s	6	[3]\t	[4]\s\r\n
2	5
2	6	[3]\s\s
3	5
3	6	[5]\s\s
4	32m	0m	3ms
4	32m	0m	[6]\s\s	4ms
5
5	[1]\s	[2]\s\s
6
6	[3]\s\s	[4]
end	ca6059c04cbfb28e
