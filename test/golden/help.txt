poem         one visit (an empty line does the same)
poem WORD    one visit, about a word of your choice:
             bed, car, cat, jam, light, pen, pie, rain, rum, tea
book         a visitors' book, with 6 guests
book N       a visitors' book, with N guests
play         one visit, in which you type the guest's swerves
play WORD    the same, about a word of your choice
play book    a visitors' book, in which you play all 6 guests
play book N  the same, with N guests
help         this list
quit         leave while you can
Add “called NAME” to a poem, a book or a play to name the plant.
Add “seed N” at the very end to get the same verse each time.
