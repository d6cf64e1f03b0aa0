INFO charge for order 7
INFO charge for order 8
﻿2027-01-06 export done
