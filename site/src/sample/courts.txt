Center Court, match, 8:00-10:30
Grandstand, match, 8:00-10:30
Court 3, practice, 7:00-16:00
Court 4, practice, 7:00-12:00
Harbor Park, distant, 10:00-13:00
