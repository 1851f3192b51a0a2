,=וײEMיַHWּ©&—ֿט”}l»ניwֵ”Ùד,«Z