paper Electricity bill

document Citizenship
  needs Ward letter

document Ward letter
  needs any 2 of
    - Citizenship
    - Electricity bill
    - a witness

profile Lost every paper
  witness Hari
  wants Citizenship

profile Householder
  holds Electricity bill
  witness Hari
  wants Citizenship
