order_id,line_no,quantity
1,1,2
1,2,1
2,1,1
3,1,3
4,1,1
4,2,2
5,1,1
7,1,1
8,1,2
9,1,1
