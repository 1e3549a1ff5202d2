Title: Small Change
Author: A. Columnist

Grid:
CAT#ON
A#O##(E)
BO[WEL]S#T

Across:
1. Mouser
3. Not off
5. Depths

Down:
1 CAB: Taxi
2 TOWEL: Dryer for a wet 1 Across
4 NET: It trawls the sea's 5-Across
