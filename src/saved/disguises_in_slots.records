logtemplates records 1
1	started\\n
1	finished\\n
1	[7]\s\s	[8]\s\s\s	failed\\n	[10]\s
2	INFO\\
2	ERROR\\
3	INFO\x1b
3	ERROR\x1b	[6]\s\s\s
4	KINFO
4	KERROR	[10]\t
5	all\sgood\\
5	cache\sis\swarm\\
5	ready\\
5	queue\sdrained\snow\\
5	disk\sERROR.\\
5	\x5bFAILED]\\
6	10:00:00
end	58e9e393412a6a90
