order_id,line_no,reason
1,2,damaged
4,1,late
4,2,late
7,2,wrong size
