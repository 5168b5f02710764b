learner,ability,outcome,occasion,teacher
Hēmi,reads signs,shown,Spring class 2025,Mere
Hēmi,follows elders,shown,Matariki 2026,Mere
Hēmi,follows elders,shown,Matariki 2026,Tama
Hēmi,follows elders,shown,Whānau dinner,Mere
Hēmi,follows elders,shown,December hui,Tama
Hēmi,gives pepeha,shown,October class,Mere
Hēmi,greets,shown,October class,Mere
Hēmi,greets,shown,November class,Mere
Hēmi,converses,not yet,November class,Mere
Hēmi,converses,shown,December hui,Tama
Hēmi,converses,not yet,December hui,Mere
Aroha,follows conversation,shown,October class,Mere
Aroha,follows conversation,shown,Whānau dinner,Tama
Aroha,follows elders,not yet,Matariki 2026,Tama
Aroha,follows elders,not yet,November class,Mere
Aroha,follows elders,not yet,December hui,Tama
Aroha,gives pepeha,shown,Matariki 2026,Tama
Aroha,converses,shown,October class,Mere
Aroha,converses,shown,December hui,Tama
Aroha,writes words,not yet,October class,Mere
Aroha,writes words,not yet,November class,Mere
