{"permit":{"holder":"","number":"","currency":"USD","months":6,"scrap_allowance":0,"pace_days":90},"is_example":false,"materials":[[1,{"name":"Steel","unit":"t","duty_rate":10.00}],[2,{"name":"Wheels","unit":"pcs","duty_rate":5.00}]],"products":[[3,{"name":"Cart","original":[[1,0.0025],[2,4.0000]],"changes":[]}]],"arrivals":[[4,{"reference":"IM-1","date":"2026-07-01","material":1,"quantity":1.0000,"value":10000.00,"duty_rate":10.00}],[5,{"reference":"IM-2","date":"2026-08-01","material":1,"quantity":1.0000,"value":10000.00,"duty_rate":10.00}],[8,{"reference":"IM-W","date":"2026-07-01","material":2,"quantity":1000.0000,"value":2000.00,"duty_rate":5.00}]],"outflows":[[6,{"reference":"EX-1","date":"2026-08-20","fate":"exported","contents":{"goods":{"product":3,"count":200,"made_on":"2026-08-10"}}}],[7,{"reference":"INV-1","date":"2026-08-31","fate":"sold","contents":{"loose":{"material":1,"quantity":0.1500,"lot":4}}}]],"conversions":[[4,[{"from":1000,"to":1}]],[5,[{"from":1000,"to":1}]]],"returns":[{"reference":"R-1","report":{"last_day":"2026-08-31","holder":"","permit_number":"","currency":"USD","rows":[[4,{"lot":{"reference":"IM-1","arrived_on":"2026-07-01","material":"Steel","unit":"kg","conversions":0},"opening":0.0000,"corrections":[],"lines":[{"entry":{"arrival":4},"date":"2026-07-01","kind":"arrival","reference":"IM-1","product":"","amount":1000.0000,"balance":1000.0000},{"entry":{"outflow":6},"date":"2026-08-20","kind":"exported","reference":"EX-1","product":"Cart","amount":-500.0000,"balance":500.0000},{"entry":{"outflow":7},"date":"2026-08-31","kind":"sold","reference":"INV-1","product":"","amount":-100.0000,"balance":400.0000}],"duty":100.00,"is_overdue":false}],[5,{"lot":{"reference":"IM-2","arrived_on":"2026-08-01","material":"Steel","unit":"kg","conversions":0},"opening":0.0000,"corrections":[],"lines":[{"entry":{"arrival":5},"date":"2026-08-01","kind":"arrival","reference":"IM-2","product":"","amount":1000.0000,"balance":1000.0000}],"duty":0.00,"is_overdue":false}],[8,{"lot":{"reference":"IM-W","arrived_on":"2026-07-01","material":"Wheels","unit":"pcs","conversions":0},"opening":0.0000,"corrections":[],"lines":[{"entry":{"arrival":8},"date":"2026-07-01","kind":"arrival","reference":"IM-W","product":"","amount":1000.0000,"balance":1000.0000},{"entry":{"outflow":6},"date":"2026-08-20","kind":"exported","reference":"EX-1","product":"Cart","amount":-800.0000,"balance":200.0000}],"duty":0.00,"is_overdue":false}]]},"is_settled":false},{"reference":"R-2","report":{"after":"2026-08-31","last_day":"2026-09-30","holder":"","permit_number":"","currency":"USD","rows":[[4,{"lot":{"reference":"IM-1","arrived_on":"2026-07-01","material":"Steel","unit":"t","conversions":1},"opening":0.4000,"corrections":[{"entry":{"id":{"outflow":7},"kind":"sold","date":"2026-08-31","reference":"INV-1"},"reported":-0.1000,"present":-0.1500}],"lines":[],"duty":50.00,"duty_correction":{"reported":100.00,"present":150.00},"is_overdue":false}],[5,{"lot":{"reference":"IM-2","arrived_on":"2026-08-01","material":"Steel","unit":"t","conversions":1},"opening":1.0000,"corrections":[],"lines":[],"duty":0.00,"is_overdue":false}],[8,{"lot":{"reference":"IM-W","arrived_on":"2026-07-01","material":"Wheels","unit":"pcs","conversions":0},"opening":200.0000,"corrections":[],"lines":[],"duty":0.00,"is_overdue":false}]]},"is_settled":false}],"next_id":9}