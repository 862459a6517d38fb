The garden beds need fresh soil before we plant the tomatoes.
Last year the tomatoes did badly because the soil was poor.
Compost would improve the soil in all the garden beds.
So we'll dig compost into the beds and then plant tomatoes.
Watering the garden is the other problem, because the hose leaks.
Can the hose be mended, or does watering need a new hose?
The hose leaks at the tap, so a new tap fitting should do.
Then watering the garden from the tap will be easy again.
Next is the budget, which is short of money this year.
Member fees bring in most of the money in the budget.
Should we raise the fees to balance the budget?
Yes, fees will go up, and each member pays by March.
The summer fair could also raise money with stalls and music.
We need volunteers to run the stalls at the fair.
A band has offered music for the fair if volunteers build a stage.
Volunteers for the stage and the stalls can sign up tonight.
Finally, the roof of the shed was damaged in the storm.
Rain comes through the roof, and the tools in the shed are rusting.
Who can move the tools out of the shed before more rain?
Ann will store the tools until the shed roof is repaired.
