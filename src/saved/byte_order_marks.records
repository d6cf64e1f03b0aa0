logtemplates records 1
1	7
2	8
3	﻿2027-01-06
end	87e1035c66a95f0f
