# An invented district office. These aren't Nepal's real rules.

condition adult
condition married
condition related to the applicant
condition living in the ward

paper Hospital birth record
paper School certificate
paper Electricity bill
paper Marriage certificate

document Birth certificate
  way from the hospital
    needs Hospital birth record
  way by late registration
    needs Ward recommendation
    needs School certificate or 2 witnesses who are living in the ward

document Ward recommendation
  needs any 2 of
    - Citizenship certificate or Voter card
    - Electricity bill or "Land and house tax receipt"
    - a witness who is living in the ward and holds Citizenship certificate

document Citizenship certificate
  only if adult
  needs Ward recommendation
  needs Birth certificate or School certificate
  needs a witness who is related to the applicant and holds Citizenship certificate
  if married, needs Marriage certificate

document Voter card
  only if adult
  needs Citizenship certificate

document "Land and house tax receipt"
  needs Citizenship certificate

document Passport
  strictly needs Citizenship certificate

profile Student living at home
  is adult
  holds Hospital birth record, Electricity bill
  witness Mother who is related to the applicant, living in the ward and holds Citizenship certificate
  wants Passport

profile Flood survivor who lost every paper
  is adult
  witness Uncle who is related to the applicant and holds Citizenship certificate
  witness Hari who is living in the ward and holds Citizenship certificate
  witness Gita who is living in the ward
  wants Passport

profile Widow with no relatives nearby
  is adult, married
  holds School certificate, Electricity bill, Marriage certificate
  witness Hari who is living in the ward and holds Citizenship certificate
  wants Citizenship certificate
