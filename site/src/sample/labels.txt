Dear
Hello
Yours
Kind regards
Regards
Thank
I am writing as
As a customer
Please build
Please think again
I have lived above
He is fine now
I support the protected cycle lanes along the full | Cycle lanes | support
My son was knocked | Cycle lanes | support
I sold my car | Cycle lanes | support
The cycle lanes will leave | Cycle lanes | object
Our flour arrives | Cycle lanes | object
South of the bridge | Cycle lanes | object
Wider pavements are | Removing parking | support
Removing forty parking spaces will drive | Removing parking | object
I run the pharmacy | Removing parking | object
I am a home carer | Removing parking | object
Two short-stay bays | Removing parking | comment
Will there be permits | Removing parking | comment
A 20 mph limit will | 20 mph limit | support
I teach at | 20 mph limit | support
The lorries shake | 20 mph limit | support
Twenty is a crawl | 20 mph limit | object
There were lime trees | Street trees | support
For what it's worth | Street trees | support
The pavement outside | Street trees | support
They will give us blocked | Street trees | object
Moving the bus stop | Moving the bus stop | object
But please leave | Moving the bus stop | object
Two hundred metres | Moving the bus stop | object
The bus stop must stay | Moving the bus stop | object
The new position is | Moving the bus stop | support
