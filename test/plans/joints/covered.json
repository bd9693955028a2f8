{"tile_count":5,"cut_tiles":[{"tile":1,"pieces":[{"piece":2,"cuts":[{"path":[[50,0],[50,300]],"offcut_for":1}],"on_tile":{"outline":[[50,300],[0,300],[0,0],[50,0]],"holes":[]},"turn":0,"column":1,"row":1,"on_floor":{"outline":[[353,603],[303,603],[303,303],[353,303]],"holes":[]}},{"piece":1,"from_offcut_of":2,"cuts":[{"path":[[102,0],[102,300]]}],"on_tile":{"outline":[[102,300],[52,300],[52,0],[102,0]],"holes":[]},"sawn_joints":[[[52,300],[52,0]]],"turn":0,"column":1,"row":0,"on_floor":{"outline":[[353,300],[303,300],[303,0],[353,0]],"holes":[]}}]},{"tile":2,"pieces":[{"piece":3,"cuts":[{"path":[[50,0],[50,300]]}],"on_tile":{"outline":[[50,300],[0,300],[0,0],[50,0]],"holes":[]},"turn":0,"column":1,"row":2,"on_floor":{"outline":[[353,906],[303,906],[303,606],[353,606]],"holes":[]}}]}],"whole_tiles":[{"first_tile":3,"row":0,"first_column":0,"last_column":0},{"first_tile":4,"row":1,"first_column":0,"last_column":0},{"first_tile":5,"row":2,"first_column":0,"last_column":0}]}
