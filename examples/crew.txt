at 14:40
pulped 1
at 15:16
pulped 2
at 15:35
pulped 3
at 22:00
water 700
spring 60
at 07:10
washed 1
at 07:25
spread 1
at 07:49
washed 3
at 08:00
spread 3
spring 180
at 11:36
washed 2
at 11:50
spread 2
