kind,name,parent,weight,request,minimum,ceiling,credits
university,Northfield University,,,,,,120000
faculty,Science,Northfield University,3,,,,
faculty,Engineering,Northfield University,2,,,,
faculty,Humanities,Northfield University,1,,,,
lab,Marine Biology,Science,1,,,,
lab,Astrophysics,Science,2,,,,
lab,Robotics,Engineering,1,,,,
lab,Materials,Engineering,1,,,,
lab,Digital Archives,Humanities,1,,,,
project,Coral Genomes,Marine Biology,1,4000,,,
project,Whale Song,Marine Biology,1,13000,,,
project,Dark Matter Map,Astrophysics,3,60000,,,
project,Pulsar Timing,Astrophysics,1,25000,,11000,
project,Drone Swarms,Robotics,3,30000,,,
project,Surgical Arm,Robotics,1,12000,9000,,
project,Battery Search,Materials,1,16000,,,
project,Medieval Scripts,Digital Archives,1,5000,,,
project,Oral Histories,Digital Archives,1,7000,2000,,
