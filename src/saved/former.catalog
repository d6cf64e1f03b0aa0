logtemplates catalog 1
1	<month>  <int> <time> sshd[<int>]: user <word> logged in from <ip>
2	<weekday> <date> <time> job <uuid> began
3	<timestamp> commit <hex> at <hex> by <email>
4	<date> load=<number>, change=<int>; took <quantity> (<quantity>) of <quantity>
5	peer <ip> has aa:bb:cc:dd:ee:ff and listens on :<int>
6	GET <path> "<value>" status:<int>
7	GET /find?q= gave nothing
8	see <url>, <path>, <path>, <path> or <path>.
9	installed libc-bin:<value> g++:<value> <value>:<int> a_b:c
10	{id|'<value>'} \<int> went\twrong?! wait... a:b:c x:/y <value> é:b
11	größe <int> \xff\x00 costs \xa3
12	
13	INFO plain message, ERROR: another. WARN!
14	INFO:api:GET <path> returned <int>
15	<value> sent <int> bytes
16	ERROR:/users?id=<int> gave up
17	<url> odd
18	[<value>] task <int> done
19	[DEBUG/main] INFO <path> <int> and <value>
20	TRACE/NOTICE:CRIT/x
21	[<date> <time>] shop.INFO: charge for order <int>
22	shop.WARNING:paid. wait...ALERT a:b.FATAL .PANIC a.ERR!.SEVERE a.CRITICAL:... slow
23	wrote <path>, logs/app.ERROR and to:<path> for <url>
24	daemon.err app:ERROR:db ERRORS/x XERROR/x ERROR.log <value>
25	\x1b[<value>[<quantity> \x1b[<value>[<quantity> ping took <quantity>
26	\x1b[<quantity> INFO\x1b[<quantity> ping <quantity>
27	\x1b[<int>;<value>[m:disk\x1b[<int>;<int>;<value>=<int> nearly full
28	\x1b[<value> \x1b[<int>;<int> \x1b
29	\tthe last line has no line feed
end
