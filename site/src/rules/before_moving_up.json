{"current":{"date":"2027-01-08","plan":{"stories":[[1,{"stet_version":2,"headline":"Storm","topic":"world","expiry":360}],[2,{"stet_version":2,"headline":"Ferry","topic":"world","expiry":720}],[3,{"stet_version":2,"headline":"Rovers","topic":"world","expiry":720}],[4,{"stet_version":2,"headline":"Quiz","topic":"world","expiry":720}],[5,{"stet_version":2,"headline":"Recipe","topic":"world","expiry":720}]],"bookings":[[6,{"story":1,"position":0,"span":{"from":0,"to":720},"is_pinned":false}],[7,{"story":2,"position":1,"span":{"from":0,"to":720},"is_pinned":false}],[8,{"story":3,"position":3,"span":{"from":0,"to":720},"is_pinned":false}]],"reserve":[4,5],"unsuitable_pairs":[],"next_id":9}},"earlier":[{"date":"2027-01-07","plan":{"stories":[[1,{"stet_version":2,"headline":"Storm","topic":"world","expiry":360}],[2,{"stet_version":2,"headline":"Ferry","topic":"world","expiry":720}],[3,{"stet_version":2,"headline":"Rovers","topic":"world","expiry":720}],[4,{"stet_version":2,"headline":"Quiz","topic":"world","expiry":720}],[5,{"stet_version":2,"headline":"Recipe","topic":"world","expiry":720}]],"bookings":[[6,{"story":1,"position":0,"span":{"from":0,"to":720},"is_pinned":false}],[7,{"story":2,"position":1,"span":{"from":0,"to":720},"is_pinned":false}],[8,{"story":3,"position":3,"span":{"from":0,"to":720},"is_pinned":false}]],"reserve":[4,5],"unsuitable_pairs":[],"next_id":9}}]}
