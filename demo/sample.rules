# Simplified rules for the demo. They aren't tax advice.

question self_employed   "Did you work for yourself?"
question farm            "Did you run a farm?"
question earned_400      "Did your own business or farm clear $400 or more?"
question home_office     "Do you keep a part of your home just for your business?"
question sold_assets     "Did you sell shares or other investments?"
question basis_reported  "Did your broker report the cost of everything you sold?"
question mortgage        "Did you pay interest on a mortgage?"
question large_gifts     "Did you make large gifts to charity?"
question medical_bills   "Did you have large medical bills?"
question gave_goods      "Did you give away goods worth over $500?"
question child_care      "Did you pay for child care so that you could work?"
question tuition         "Did you pay college tuition?"
question separate_return "Are you married and filing separately?"
question joint_return    "Are you married and filing jointly?"
question unmarried       "Are you unmarried?"

fact exactly one of (unmarried, joint_return, separate_return)
fact home_office only if self_employed

let in_business = self_employed or farm

form schedule_c  "Schedule C"  when self_employed
form schedule_f  "Schedule F"  when farm
form schedule_se "Schedule SE" when in_business and earned_400
form 8829        "Form 8829"   when schedule_c and home_office
form schedule_d  "Schedule D"  when sold_assets
form 8949        "Form 8949"   when schedule_d and not basis_reported
form schedule_a  "Schedule A"  when at least 2 of (mortgage, large_gifts, medical_bills)
form 8283        "Form 8283"   when schedule_a and gave_goods
form 2441        "Form 2441"   when child_care and not separate_return
form 8863        "Form 8863"   when tuition and not separate_return
form spouse      "Spouse's consent" when joint_return
