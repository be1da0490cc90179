{"stories":[[1,{"headline":"Storm Ingrid closes in on the coast","topic":"weather","embargo":0,"expiry":360}],[2,{"headline":"Budget passes by a single vote","topic":"politics","embargo":0,"expiry":720}],[3,{"headline":"Telescope finds water on a nearby world","topic":"science","embargo":270,"expiry":720}],[4,{"headline":"Shipyard to hire 2,000 workers","topic":"business","embargo":600,"expiry":720}],[5,{"headline":"Ferry runs aground with 200 on board","topic":"local","embargo":0,"expiry":480}],[6,{"headline":"Live: floods and road closures","topic":"weather","embargo":0,"expiry":600}],[7,{"headline":"Rovers reach the final on penalties","topic":"sport","embargo":0,"expiry":660}],[8,{"headline":"Border talks resume at dawn","topic":"world","embargo":0,"expiry":720}],[9,{"headline":"Council backs night buses","topic":"local","embargo":0,"expiry":300}],[10,{"headline":"Ten dream cruises for spring","topic":"culture","embargo":0,"expiry":720}],[11,{"headline":"Why this winter is so wet","topic":"weather","embargo":0,"expiry":420}],[12,{"headline":"The last lighthouse keeper","topic":"culture","embargo":0,"expiry":720}],[13,{"headline":"Can you learn in your sleep?","topic":"science","embargo":0,"expiry":720}]],"bookings":[[14,{"story":1,"position":0,"span":{"from":0,"to":420},"is_pinned":false}],[15,{"story":2,"position":0,"span":{"from":150,"to":480},"is_pinned":false}],[16,{"story":3,"position":0,"span":{"from":210,"to":720},"is_pinned":false}],[17,{"story":4,"position":0,"span":{"from":540,"to":720},"is_pinned":false}],[18,{"story":5,"position":1,"span":{"from":0,"to":480},"is_pinned":false}],[19,{"story":6,"position":2,"span":{"from":60,"to":600},"is_pinned":true}],[20,{"story":7,"position":3,"span":{"from":105,"to":660},"is_pinned":false}],[21,{"story":8,"position":4,"span":{"from":0,"to":300},"is_pinned":false}],[22,{"story":8,"position":1,"span":{"from":480,"to":720},"is_pinned":false}],[23,{"story":9,"position":5,"span":{"from":150,"to":300},"is_pinned":false}]],"reserve":[10,11,12,13],"unsuitable_pairs":[[5,10]],"next_id":24}
