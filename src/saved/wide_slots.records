logtemplates records 1
2	red\s\sshoes	1
2	\x5b2]\sa\\b	1,\s2
2	[2]\s\s	\x7b3}	[7]\s	a,b	[8]\s
2	sign\tin	[4]\s	c
1	\x7b2}\sx	{4}\s\s
end	c9cab226b7c600c5
