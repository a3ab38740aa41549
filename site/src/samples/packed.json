{"rest":{"permit":{"holder":"","number":"","currency":"USD","months":6,"scrap_allowance":0,"pace_days":90},"is_example":false,"materials":[[1,{"name":"Steel","unit":"t","duty_rate":10.00}],[2,{"name":"Wheels","unit":"pcs","duty_rate":5.00}]],"products":[[3,{"name":"Cart","original":[[1,0.0025],[2,4.0000]],"changes":[]}]],"arrivals":[[4,{"reference":"IM-1","date":"2026-07-01","material":1,"quantity":1.0000,"value":10000.00,"duty_rate":10.00}],[5,{"reference":"IM-2","date":"2026-08-01","material":1,"quantity":1.0000,"value":10000.00,"duty_rate":10.00}],[8,{"reference":"IM-W","date":"2026-07-01","material":2,"quantity":1000.0000,"value":2000.00,"duty_rate":5.00}]],"outflows":[[6,{"reference":"EX-1","date":"2026-08-20","fate":"exported","contents":{"goods":{"product":3,"count":200,"made_on":"2026-08-10"}}}],[7,{"reference":"INV-1","date":"2026-08-31","fate":"sold","contents":{"loose":{"material":1,"quantity":0.1500,"lot":4}}}]],"conversions":[[4,[{"from":1000,"to":1}]],[5,[{"from":1000,"to":1}]]],"returns":[],"next_id":9},"returns":[{"rest":{"reference":"R-1","report":{"last_day":"2026-08-31","holder":"","permit_number":"","currency":"USD","rows":[]},"is_settled":false},"labels":[{"entry":{"id":{"arrival":4},"kind":"arrival","date":"2026-07-01","reference":"IM-1"},"product":""},{"entry":{"id":{"outflow":6},"kind":"exported","date":"2026-08-20","reference":"EX-1"},"product":"Cart"},{"entry":{"id":{"outflow":7},"kind":"sold","date":"2026-08-31","reference":"INV-1"},"product":""},{"entry":{"id":{"arrival":5},"kind":"arrival","date":"2026-08-01","reference":"IM-2"},"product":""},{"entry":{"id":{"arrival":8},"kind":"arrival","date":"2026-07-01","reference":"IM-W"},"product":""}],"rows":[[4,{"rest":{"lot":{"reference":"IM-1","arrived_on":"2026-07-01","material":"Steel","unit":"kg","conversions":0},"opening":0.0000,"corrections":[],"lines":[],"duty":100.00,"is_overdue":false},"corrections":[],"lines":[[0,1000.0000,1000.0000],[1,-500.0000,500.0000],[2,-100.0000,400.0000]]}],[5,{"rest":{"lot":{"reference":"IM-2","arrived_on":"2026-08-01","material":"Steel","unit":"kg","conversions":0},"opening":0.0000,"corrections":[],"lines":[],"duty":0.00,"is_overdue":false},"corrections":[],"lines":[[3,1000.0000,1000.0000]]}],[8,{"rest":{"lot":{"reference":"IM-W","arrived_on":"2026-07-01","material":"Wheels","unit":"pcs","conversions":0},"opening":0.0000,"corrections":[],"lines":[],"duty":0.00,"is_overdue":false},"corrections":[],"lines":[[4,1000.0000,1000.0000],[1,-800.0000,200.0000]]}]]},{"rest":{"reference":"R-2","report":{"after":"2026-08-31","last_day":"2026-09-30","holder":"","permit_number":"","currency":"USD","rows":[]},"is_settled":false},"labels":[{"entry":{"id":{"outflow":7},"kind":"sold","date":"2026-08-31","reference":"INV-1"},"product":""}],"rows":[[4,{"rest":{"lot":{"reference":"IM-1","arrived_on":"2026-07-01","material":"Steel","unit":"t","conversions":1},"opening":0.4000,"corrections":[],"lines":[],"duty":50.00,"duty_correction":{"reported":100.00,"present":150.00},"is_overdue":false},"corrections":[[0,-0.1000,-0.1500]],"lines":[]}],[5,{"rest":{"lot":{"reference":"IM-2","arrived_on":"2026-08-01","material":"Steel","unit":"t","conversions":1},"opening":1.0000,"corrections":[],"lines":[],"duty":0.00,"is_overdue":false},"corrections":[],"lines":[]}],[8,{"rest":{"lot":{"reference":"IM-W","arrived_on":"2026-07-01","material":"Wheels","unit":"pcs","conversions":0},"opening":200.0000,"corrections":[],"lines":[],"duty":0.00,"is_overdue":false},"corrections":[],"lines":[]}]]}]}