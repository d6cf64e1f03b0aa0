logtemplates catalog 1
1	INFO:api:queue holds  <int> jobs
2	ERROR:/users?id=<int> gave up
3	\x1b[m/a=<int> b
4	\x1b[<quantity> INFO\x1b[<quantity> ping <quantity>
5	shop.WARN:... slow
6	[INFO/main] up
end
