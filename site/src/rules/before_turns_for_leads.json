{"current":{"date":"2027-01-08","plan":{"stories":[],"bookings":[],"reserve":[],"unsuitable_pairs":[],"has_moving_up":true,"next_id":7}},"earlier":[{"date":"2027-01-07","plan":{"stories":[[1,{"stet_version":2,"headline":"Cruises","topic":"world","expiry":720}],[2,{"stet_version":2,"headline":"Flights","topic":"world","expiry":720}],[3,{"stet_version":2,"headline":"Crash","topic":"world","expiry":720}]],"bookings":[[4,{"story":1,"position":0,"span":{"from":0,"to":720},"is_pinned":false}],[5,{"story":2,"position":4,"span":{"from":0,"to":720},"is_pinned":true}],[6,{"story":3,"position":0,"span":{"from":120,"to":720},"is_pinned":false}]],"reserve":[],"unsuitable_pairs":[[3,1],[3,2]],"has_moving_up":true,"next_id":7}}]}
