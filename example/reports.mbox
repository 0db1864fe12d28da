From ann@example.org Fri May  1 18:10:00 2026
From: Ann Lee <ann@example.org>
Date: Fri, 01 May 2026 18:10:00 -0700
Subject: Traps

Site: Hill Farm
Date: 2026-05-01
Moths: 2
Min: 52
Max: 78

From bo@example.org Fri May  1 19:10:00 2026
From: Bo Ruiz <bo@example.org>
Date: Fri, 01 May 2026 19:10:00 -0700
Subject: Creek count

Site: Creek Orchard
Date: 2026-05-01
Moths: 0
Min: 44
Max: 66

From ann@example.org Sat May  2 18:10:00 2026
From: Ann Lee <ann@example.org>
Date: Sat, 02 May 2026 18:10:00 -0700
Subject: Traps

Hot one today!

Site: Hill Farm
Date: 2026-05-02
Moths: 70
Min: 58
Max: 91

Ann

From ann@example.org Sun May  3 07:10:00 2026
From: Ann Lee <ann@example.org>
Date: Sun, 03 May 2026 07:10:00 -0700
Subject: Re: Traps
In-Reply-To: <traps-2@example.org>

Sorry, that was 7 moths.

Date: 2026-05-02
Site: Hill Farm
Moths: 7
Min: 58
Max: 91

> Site: Hill Farm
> Moths: 70

From ann@example.org Sun May  3 18:10:00 2026
From: Ann Lee <ann@example.org>
Date: Sun, 03 May 2026 18:10:00 -0700
Subject: Traps

Site: Hill Farm
Date: 2026-05-03
Moths: 5
Min: 55
Max: 80 F

From bo@example.org Sun May  3 19:10:00 2026
From: Bo Ruiz <bo@example.org>
Date: Sun, 03 May 2026 19:10:00 -0700
Subject: Creek count

Site: Creek Orchard
Date: 2026-05-03
Moths: 1
Min: 47
Max: 72
