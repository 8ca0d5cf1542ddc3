id,email,is_active,order_count
1,ada@example.com,1,3
2,bo@example.com,1,1
3,cy@example.com,0,0
4,di@example.com,1,2
5,ed@example.com,1,1
