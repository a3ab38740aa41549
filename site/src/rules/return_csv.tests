import ./fixtures {
  arrival, far_future, file, im_1, im_2, inv_1, loose_steel, receive, send, steel, yard_with_r_1,
}

test "a return's file has its heading, lots, corrections, arrivals and draws" {
  var book = yard_with_r_1()
  book.save_outflow(inv_1, loose_steel("2026-08-31", :sold, 40, lot: im_1), far_future())
  late = receive(edit book, arrival("2026-12-01", steel, 50, value: 100))
  send(edit book, loose_steel("2026-12-02", :scrapped, 2, lot: late))
  send(edit book, loose_steel("2026-12-03", :sold, 3, lot: late))
  send(edit book, loose_steel("2026-12-04", :exported, 0.5, lot: im_2))
  file(edit book, "=R-2", "2027-01-01")
  text = return_csv(book.returns[1])
  expect text.starts_with("\u{feff}")
    and csv.rows(text, ',').map(cells => cells.join(",")) == [
      "Return,Holder,Permit,First day,Last day,Currency,Total duty",
      "'=R-2,Steel Yard,TI-7,2026-09-01,2027-01-01,USD,-59.00",
      "Lot,Material,Unit,Opening,Corrections,Arrived,Exported,Scrapped,Sold,Closing,Duty,Mark",
      "IM-1,Steel,kg,400.0000,60.0000,0.0000,0.0000,0.0000,0.0000,460.0000,-60.00,Overdue",
      "IM-2,Steel,kg,1000.0000,0.0000,0.0000,0.5000,0.0000,0.0000,999.5000,0.00,",
      "IM 2026-12-01,Steel,kg,0.0000,0.0000,50.0000,0.0000,2.0000,3.0000,45.0000,1.00,",
      "Lot,Material,Unit,Date,Correction,Reference,Reported,Present",
      "IM-1,Steel,kg,2026-08-31,Local sale,OUT 2026-08-31,100.0000,40.0000",
      "IM-1,Steel,USD,,Duty,,100.00,40.00",
      "Lot,Material,Unit,Date,Kind,Reference,Product,Amount,Balance",
      "IM-2,Steel,kg,2026-12-04,Export,OUT 2026-12-04,,-0.5000,999.5000",
      "IM 2026-12-01,Steel,kg,2026-12-01,Arrival,IM 2026-12-01,,50.0000,50.0000",
      "IM 2026-12-01,Steel,kg,2026-12-02,Scrap,OUT 2026-12-02,,-2.0000,48.0000",
      "IM 2026-12-01,Steel,kg,2026-12-03,Local sale,OUT 2026-12-03,,-3.0000,45.0000",
    ]
}
