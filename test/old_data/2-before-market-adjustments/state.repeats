wþñ9’œ‚NbFPm`&K”âÜÍÆAŒØ·Œ¼]ƒTH>½