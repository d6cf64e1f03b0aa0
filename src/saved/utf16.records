logtemplates records 1
1	\xff\xfe1\x000\x00:\x000\x000\x00:\x000\x000\x00
2	[1]
end	58adf1f2d4a73375
