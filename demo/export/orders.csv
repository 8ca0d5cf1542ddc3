id,customer_id,ships_from,rating
1,1,leeds,5
2,4,york,3
3,1,leeds,4
4,2,hull,1
5,9,york,2
6,,leeds,5
7,5,york,4
8,4,,3
9,1,hull,5
