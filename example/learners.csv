learner
Hēmi
Aroha
Wiremu
