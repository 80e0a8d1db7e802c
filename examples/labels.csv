appliance,start
fridge,2027-01-06 12:06
kettle,2027-01-06 16:03
oven,2027-01-06 18:13
television,2027-01-06 19:52
dishwasher,2027-01-06 22:27
water heater,2027-01-07 02:17
