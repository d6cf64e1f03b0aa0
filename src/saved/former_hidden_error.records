logtemplates records 1
1	5
1	[2]\s\s	12	[4]\r\n
2	31mERROR\x1b	0m	900ms
3	7	[6]
end	3d143c6891c78e79
