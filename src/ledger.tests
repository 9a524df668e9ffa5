import ./samples { study_of }

test "each mark has a row that says what became of it" {
  var docket = Docket.new(
    study_of(
      "\{n|-ko} \{n|a, b}\n\{n|c} \{n|d} \{n|e} f \{n|g}",
      "\{n|-ko} \{n|a}, \{v|b}\n\{v|c} \{v|d} e f g",
    )
  )
  docket.rule(0, :second)
  docket.rule(1, :first)
  docket.rule(2, :both)
  docket.rule(3, :adjusted([Mark { start: 13, end: 16, label: "v", phrase: "e f" }]))
  expect encode(docket).lines() == [
    "transcript,line,start,end,phrase,label,marked_by,status,case,dispute,ruling",
    "t.txt,1,0,3,-ko,n,both,kept,,,",
    `t.txt,1,4,8,"a, b",n,amina,rejected,1,edges+kind,brian`,
    "t.txt,1,4,5,a,n,brian,kept,1,edges+kind,brian",
    "t.txt,1,7,8,b,v,brian,kept,1,edges+kind,brian",
    "t.txt,2,9,10,c,n,amina,kept,2,kind,amina",
    "t.txt,2,9,10,c,v,brian,rejected,2,kind,amina",
    "t.txt,2,11,12,d,n,amina,kept,3,kind,both",
    "t.txt,2,11,12,d,v,brian,kept,3,kind,both",
    "t.txt,2,13,14,e,n,amina,rejected,4,one only,adjusted",
    "t.txt,2,13,16,e f,v,adjudicator,kept,4,one only,adjusted",
    "t.txt,2,17,18,g,n,amina,undecided,5,one only,",
  ]
}
