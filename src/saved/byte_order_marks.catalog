logtemplates catalog 1
1	﻿INFO charge for order <int>
2	INFO charge for order <int>
3	<value> export done
end
