logtemplates records 1
1	Jan	4	09:00:01	311	ann	10.0.0.7
1	Jan	[1]\s\s\s\s	4	[2]\s\s	09:00:01	[3]\s\s	311	[8]\s\s	[9]\s\s	ann	[10]\s\s	[11]\s\s	[12]\s\s	[13]\s\s	10.0.0.7	[14]\s\r\n
1	Feb	[1]\s	16	11:30:09	77	bob	fe80::1
1	Feb	16	[2]\s\s	11:30:09	[3]\s\s	77	[8]\s\s	[9]\s\s	bob	[10]\s\s	[11]\s\s	[12]\s\s	[13]\s\s	fe80::1	[14]\s\r\n
2	Monday	2027-01-06	10:30:00.125+01:00	123e4567-e89b-12d3-a456-426614174000
2	Monday	[1]\s\s	2027-01-06	[2]\s\s	10:30:00.125+01:00	[3]\s\s	[4]\s\s	123e4567-e89b-12d3-a456-426614174000	[5]\s\s	[6]\s\r\n
3	2027-01-06T10:30:00Z	deadbeef	0x1F	ann@example.com
3	2027-01-06T10:30:00Z	[1]\s\s	[2]\s\s	deadbeef	[3]\s\s	[4]\s\s	0x1F	[5]\s\s	[6]\s\s	ann@example.com	[7]\s\r\n
4	06/01/2027	0.5	-12	1.5s	80%	3GiB
4	06/01/2027	[1]\s\s	0.5	[5]\s\s	-12	[9]\s\s	[10]\s\s	1.5s	[11]\s\s	80%	[14]\s\s	[15]\s\s	3GiB	[16]\s\r\n
5	10.0.0.1:443	8080
5	[1]\s\s	10.0.0.1:443	[2]\s\s	[3]\s\s	[4]\s\s	[5]\s\s	[6]\s\s	[7]\s\s	8080	[9]\s\r\n
6	/find?q=1&n=2	HTTP/1.1	200
6	[1]\s\s	/find?q=1&n=2	[2]\s\s	HTTP/1.1	[5]\s\s	200	[8]\s\r\n
7
7	[1]\s\s	[2]\s\s	[3]\s\s	[4]\s\r\n
8	https://example.com/a?b=1	./a	../b	~/c	C:\\logs\\a.txt
8	[1]\s\s	https://example.com/a?b=1	[3]\s\s	./a	[5]\s\s	../b	[7]\s\s	~/c	[8]\s\s	[9]\s\s	C:\\logs\\a.txt	[11]\s\r\n
9	amd64	amd64	db1.example.com	5432
9	[1]\s\s	amd64	[4]\s\s	amd64	[7]\s\s	db1.example.com	5432	[10]\s\s	[13]\s\r\n
10	blk_42	1a:b
10	blk_42	[7]\s\s	[10]\s\s	[13]\s\s	[15]\s\s	[16]\s\s	[17]\s\s	1a:b	[18]\s\s	[19]\s\r\n
11	12
11	[1]\s\s	12	[2]\s\s	[3]\s\s	[4]\s\s	[5]\s\r\n
12
12	[0]\s\r\n
13
13	[1]\s\s	[2]\s\s	[4]\s\s	[6]\s\s	[8]\s\s	[10]\s\r\n
14	/a	200
14	[1]\s\s	/a	[2]\s\s	[3]\s\s	200	[4]\s\r\n
15	ERROR:web:10.0.0.1	5
15	ERROR:web:10.0.0.1	[1]\s\s	[2]\s\s	5	[3]\s\s	[4]\s\r\n
16	5
16	5	[3]\s\s	[4]\s\s	[5]\s\r\n
17	WARN://a=1
17	WARN://a=1	[1]\s\s	[2]\s\r\n
18	INFO/Worker-1	5
18	INFO/Worker-1	[3]\s\s	[4]\s\s	5	[5]\s\s	[6]\s\r\n
19	/	5	INFO/5
19	[3]\s\s	[4]\s\s	/	[5]\s\s	5	[6]\s\s	[7]\s\s	INFO/5	[8]\s\r\n
20
20	[1]\s\r\n
21	2027-01-06	10:00:00	7
21	2027-01-06	[2]\s\s	10:00:00	[4]\s\s	[6]\s\s	[7]\s\s	[8]\s\s	[9]\s\s	7	[10]\s\r\n
22
22	[4]\s\s	[5]\s\s	[8]\s\s	[9]\s\s	[10]\s\s	[12]\s\s	[13]\s\r\n
23	/var/log/app.ERROR	./app.ERROR	https://example.INFO
23	[1]\s\s	/var/log/app.ERROR	[3]\s\s	[4]\s\s	[5]\s\s	./app.ERROR	[8]\s\s	[9]\s\s	https://example.INFO	[10]\s\r\n
24	E0106
24	[1]\s\s	[2]\s\s	[3]\s\s	[4]\s\s	[5]\s\s	E0106	[6]\s\r\n
25	2m2027-01-06T10:00:00Z\x1b	0m	32mINFO\x1b	0m	3ms
25	2m2027-01-06T10:00:00Z\x1b	0m	[5]\s\s	32mINFO\x1b	0m	[10]\s\s	[11]\s\s	[12]\s\s	3ms	[13]\s\r\n
26	32m	0m	3ms
26	32m	[3]\s\s	0m	[6]\s\s	[7]\s\s	3ms	[8]\s\r\n
27	1	31mWARN\x1b	38	5	196m/a	5
27	1	31mWARN\x1b	38	5	196m/a	5	[17]\s\s	[18]\s\s	[19]\s\r\n
28	2Kcleared	1	2
28	2Kcleared	[3]\s\s	1	2	[8]\s\s	[9]\s\r\n
29	[7]
end	88e0e6e23de9af33
